// A whole run of breeding, which may start afresh every so many generations. What has to outlast a
// population is kept here, where the breeding can't get at it.
import random { Rng }
import ./breeding { Population }
import ./brood { Candidate }

pub type RestartInterval = Int where it >= 1

pub type Run {
  pub readonly population: Population,
  pub readonly restart_interval: RestartInterval?,
  pub readonly best: Candidate,  // The first layout that had the lowest score, in any population.
  pub readonly generation: Size = 0,
  pub readonly restart_count: Size = 0,
  earlier_tried_count: Int = 0,  // The layouts that the earlier populations tried.
}

pub fn Run.new(take population: Population, restart_interval: RestartInterval?) -> Run {
  best = population.best()
  Run { population, restart_interval, best }
}

pub fn Run.tried_count(self) -> Int { @earlier_tried_count + @population.tried_count }

// A fresh start waits until the next generation is wanted, so none comes after the last.
pub fn Run.advance_by(edit self, generations: Size, edit rng: Rng) {
  var left = generations
  while left > 0 {
    var step = left
    if @restart_interval is some(interval) {
      if @generation > 0 and @generation % interval == 0 {
        @earlier_tried_count += @population.tried_count
        @population = @population.afresh(edit rng)
        @restart_count += 1
      }

      step = min(left, interval - @generation % interval)
    }

    @population.advance_by(step, edit rng)
    if @population.best().score < @best.score { @best = @population.best() }
    @generation += step
    left -= step
  }
}
