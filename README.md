# keybreed
Breeds a layout for an imaginary sixteen-key keyboard, to suit the way you write.
