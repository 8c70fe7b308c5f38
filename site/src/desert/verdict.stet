// Whether a day's catch was better than left alone's.

// Chance moves a catch by about this much.
const least_percent = 5

pub type Verdict = same | more(percent: Int) | less(percent: Int)

pub fn judge(mine: Int, alone: Int) -> Verdict? {
  claim (result is none) == (alone <= 0)
  claim if alone > 0 {
    (result is some(:same)) == (alone * 95 < mine * 100 < alone * 105)
  }

  claim if result is some(:more(percent)) { is_nearest(percent, mine - alone, alone) }
  claim if result is some(:less(percent)) { is_nearest(percent, alone - mine, alone) }

  // A worse day is never called better, nor a better one worse.
  claim if result is some(:more(percent)) { mine > alone and percent >= 5 }
  claim if result is some(:less(percent)) { mine < alone and percent >= 5 }

  if alone <= 0 { return none }
  gap = (mine - alone).abs()
  if gap * 100 < alone * least_percent { return Verdict.same }
  percent = (gap * 200 + alone) / (alone * 2)
  if mine > alone { Verdict.more(percent) } else { Verdict.less(percent) }
}

// The part is from half a percent under this share of the whole, to less than half a percent over.
spec fn is_nearest(percent: Int, part: Int, whole: Int) -> Bool {
  (percent * 2 - 1) * whole <= part * 200 < (percent * 2 + 1) * whole
}

pub fn Verdict.words(self) -> Text {
  match self {
    :same => "about the same as left alone"
    :more(percent) => "{percent.with_commas()}% more than left alone"
    :less(percent) => "{percent}% less than left alone"
  }
}

expect judge(10_499_999, 10_000_000)?.words() == "about the same as left alone"
expect judge(9_500_001, 10_000_000)?.words() == "about the same as left alone"
expect judge(10_500_000, 10_000_000)?.words() == "5% more than left alone"
expect judge(9_500_000, 10_000_000)?.words() == "5% less than left alone"
expect judge(9_250_000, 10_000_000)?.words() == "8% less than left alone"
expect judge(0, 10_000_000)?.words() == "100% less than left alone"
expect judge(0, 0) is none and judge(1, 0) is none
