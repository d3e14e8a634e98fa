// Decides which of a run's searches use the probe. By their coils and traffic, it makes some runs a
// hundred times quicker and others several times slower. So a run goes in *stints* of the method
// that has been quicker so far, and tries the other on one search after each.
//
// *Work* is about how many coils were looked at, which is the same on every machine.

pub type Method = breadth_first | probing

pub type Costs {
  may_probe: Bool,
  // How the current search goes, and whether its work is wanted. Some runs are so quick that
  // counting would slow them.
  pub readonly method: Method = :breadth_first,
  pub readonly is_counting: Bool,
  is_trial: Bool = true,
  // A stint ends by a count. If it ended by its work, trials would mostly come at busy times.
  searches_left: Int = 1,
  breadth_first: Cost = Cost {},
  probing: Cost = Cost {},
}
  claim @is_counting or @method is :breadth_first

// Each method starts with a search that took almost no work, so that it always has a mean.
data Cost { searches: Int = 1, work: Int = 1 }

// These were chosen by timing.
const quick_search = 32  // Below this much work for a search, the probe isn't tried.
const lead = 32          // A stint takes about this many times as much work as a trial.
const memory = 1 << 16   // Past this many searches, they count for half, since traffic may change.

pub fn Costs.new(may_probe: Bool) -> Costs { Costs { may_probe, is_counting: may_probe } }

// Sets `method` and `is_counting` for a search that's about to start.
pub inline fn Costs.start_search(edit self) {
  if not @may_probe { return }

  if @searches_left == 0 { @choose_method() }
  @searches_left -= 1
}

// Takes the work of the last search, if it was counted.
pub fn Costs.add_search(edit self, work: Size) {
  edit cost = if @method is :probing { @probing } else { @breadth_first }
  cost.searches += 1
  cost.work += work
}

fn Costs.choose_method(edit self) {
  if @breadth_first.searches + @probing.searches > memory {
    (@breadth_first, @probing) = (@breadth_first.half(), @probing.half())
  }

  (breadth_first, probing) = (@breadth_first.mean(), @probing.mean())
  @is_trial = not @is_trial
  if @is_trial {
    // After a stint that wasn't counted, the trial checks that its searches are still quick.
    @method = if @is_counting and @method is :breadth_first { :probing } else { :breadth_first }
    (@is_counting, @searches_left) = (true, 1)
  } else if breadth_first < quick_search {
    (@method, @is_counting, @searches_left) = (:breadth_first, false, lead)
  } else {
    (@method, @is_counting) =
      (if probing < breadth_first { :probing } else { :breadth_first }, true)

    // A mean of few searches may be far too low, so a stint at most doubles them.
    known = if @method is :probing { @probing.searches } else { @breadth_first.searches }
    @searches_left = min(lead * max(breadth_first, probing) / min(breadth_first, probing), known)
  }
}

fn Cost.mean(self) -> Int { @work.ceil_div(@searches) }

fn Cost.half(self) -> Cost {
  Cost { searches: @searches.ceil_div(2), work: @work.ceil_div(2) }
}
