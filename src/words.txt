the and of to a in i that it was is you for he with on as at she but his they be had not we her
this have from my or by all so one are there were up out what when an if about would me said their
no them been like then who more could into do will time some just can now over your only back which
know down it's little than see how people our other after very go before think don't where well
any way new first good because day two through long here made get much even old around still come
never off again make these most too us should thought went came right away home while last work
those such take might something eyes great house night hand look why many must own life small
every under found another once asked always world room door i'm being without each left water going
place same between few looked nothing three morning find yet light until head told enough far want
year friend thing next both seemed began open quite help together voice window keep turned can't
mother father name table road story letter early young white city school book question perhaps
garden river evening children family almost heard half behind across answer change country number
walked kitchen paper quiet write music summer winter remember already second moment money street
bring coffee later often though better idea large point start kind dark word week simple train
picture green happy minute black brown yellow follow carry travel market village bridge mountain
weather breakfast journey explain example quickly enjoy size six box fix lazy dozen puzzle jump
job join major extra exactly quarter square equal frozen amazing prize pocket keyboard finger
well-known good-bye twenty-one wasn't that's she'd we'll basket orange violin harbor lantern
