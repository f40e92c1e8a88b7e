// The sliders' thumbs, and what sliding one enters. sliding.stet says when a slide ends.
import ./cutoffs { Line }
import ./entry { Entry, with_entry }
import ./histogram { Cutoff }
import ./population { Group }
import ./rarity { FraudRate }
import ./scenario { Scenario }
import ./shape { SecondPercent }

must only panic explicitly

pub type Thumb = rate | cutoff(Line) | second_hump(Group)

// A thumb, and the value that it has been slid to.
pub type Slide = rate(FraudRate) | cutoff(Line, Cutoff) | second_hump(Group, SecondPercent)

pub fn Slide.thumb(self) -> Thumb {
  match self {
    :rate(_) => :rate
    :cutoff(line, _) => :cutoff(line)
    :second_hump(group, _) => :second_hump(group)
  }
}

// What letting go now would enter.
pub fn Slide.entry(self) -> Entry {
  match self {
    :rate(rate) => :fraud_rate(rate)
    :cutoff(line, cutoff) => :cutoff(line, cutoff)
    :second_hump(group, percent) => :second_hump(group, percent)
  }
}

// The slides that are under way, with each thumb's latest value.
pub type Slides { latest: Map<Thumb, Slide> }
  claim every thumb, slide in @latest { slide.thumb() == thumb }

pub fn Slides.new() -> Slides { Slides { latest: Map() } }

pub fn Slides.thumbs(self) -> List<Thumb> { @latest.keys() }

pub fn Slides.set(edit self, slide: Slide) { @latest[slide.thumb()] = slide }

pub fn Slides.remove(edit self, thumb: Thumb) -> Slide? { @latest.swap_remove(thumb) }

pub fn Slides.drop(edit self, thumbs: [Thumb]) {
  @latest.retain((thumb, _) => not thumbs.has(thumb))
}

pub fn with_slides(take scenario: Scenario, slides: Slides) -> Scenario {
  for _, slide in slides.latest { scenario = with_entry(scenario, slide.entry()) }
  scenario
}
