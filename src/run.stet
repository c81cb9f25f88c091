// A whole run of breeding, which may start afresh every so many generations. What has to outlast a
// population is kept here, where the breeding can't get at it.
import random { Rng }
import ./breeding { Population }
import ./brood { Candidate }
import ./score { true_score }

pub type RestartInterval = Int where it >= 1

pub type Run {
  pub readonly population: Population,
  pub readonly restart_interval: RestartInterval?,
  pub readonly best: Candidate,  // The first layout that had the lowest score, in any population.
  pub readonly generation: Size = 0,
  pub readonly restart_count: Size = 0,
  earlier_tried_count: Int = 0,  // The layouts that the earlier populations tried.
}
  claim @best.score == true_score(@best.layout, @population.writing)
  claim @best.score <= @population.best().score
  // The best obeys the user's limits, and it's their own layout unless it scores strictly lower.
  claim if @population.origin() is some(origin) {
    origin.allows(@best.layout)
      and (@best.layout == origin.layout
        or @best.score < true_score(origin.layout, @population.writing))
  }
  // There's been a fresh start after each multiple of the interval that's before this generation.
  claim @restart_count
    == if @restart_interval is some(interval) and @generation > 0 {
      (@generation - 1) / interval
    } else {
      0
    }
  // The count has each generation's children, and each start's first layouts.
  claim @earlier_tried_count + @population.tried_count
    == @generation * @population.size() + (@restart_count + 1) * @population.first_size()
  // The population has only bred since the last fresh start.
  claim @population.tried_count
    == @population.first_size()
      + (@generation - @restart_count * (@restart_interval else 0)) * @population.size()

pub fn Run.new(take population: Population, restart_interval: RestartInterval?) -> Run {
  proved require population.tried_count == population.first_size()

  best = population.best()
  Run { population, restart_interval, best }
}

pub fn Run.tried_count(self) -> Int {
  claim result == @generation * @population.size() + (@restart_count + 1) * @population.first_size()

  @earlier_tried_count + @population.tried_count
}

// A fresh start waits until the next generation is wanted, so none comes after the last.
pub fn Run.advance_by(edit self, generations: Size, edit rng: Rng) {
  // The best layout never gets worse, on the same writing, and a tie doesn't replace it.
  claim @best == old @best or @best.score < old @best.score
  claim identical(@population.writing, old @population.writing)
  claim @population.origin() == (old @population).origin()
    and @population.size() == (old @population).size()
  claim @generation == old @generation + generations and @restart_interval == old @restart_interval

  // No population is dropped with a layout that beats the one that's remembered.
  claim every Population.afresh(dropped, _) returned _ { @best.score <= dropped.best().score }

  var left = generations
  while left > 0 {
    var step = left
    if @restart_interval is some(interval) {
      if @generation > 0 and @generation % interval == 0 {
        @earlier_tried_count += @population.tried_count
        @population = @population.afresh(edit rng)
        @restart_count += 1
      }

      step = min(left, interval - @generation % interval)
    }

    @population.advance_by(step, edit rng)
    if @population.best().score < @best.score { @best = @population.best() }
    @generation += step
    left -= step
  }
}
