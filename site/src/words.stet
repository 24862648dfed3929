// The sentences that the page says about the larvae.
import ./case { Case }
import ./clutch { Choice }
import ./commissions { Attempt, needed_percent }
import ./courtyard { capacity }
import ./crossing { Refusal }
import ./larva { Activity, Jeweler }
import ./taste { Liking, Pattern, Taste }

table pattern_name(pattern: Pattern) -> Str {
  :bands    => "bands"
  :spiral   => "a spiral"
  :stripes  => "stripes"
  :chevrons => "chevrons"
  :tips     => "tips"
}

pub fn liking(taste: Taste, liking: Liking) -> Text {
  match liking {
    :ground => taste.ground.name
    :accent => taste.accent.name
    :pattern => pattern_name(taste.pattern)
    :size => if taste.grain == :fine { "small" } else { "large" }
  }
}

pub fn taste(taste: Taste) -> Text {
  size = liking(taste, :size)
  "{pattern_name(taste.pattern)} of {taste.accent.name} on {taste.ground.name}, in {size} pieces"
}

pub fn choice(choice: Choice?) -> Text {
  match choice {
    some(:egg(egg)) => "Egg {egg + 1} will hatch."
    some(:cross(cross)) => "Her daughter will come from a cross with {cross.partner}."
    none => "One of her eggs will hatch at random."
  }
}

pub fn refusal(refusal: Refusal) -> Text {
  match refusal {
    :not_a_partner => "Her partner has to be another larva, or the maker of a strung case."
    :nothing_taken => "Take at least one liking from her partner."
    :one_material(material) =>
      "That would be {material.name} on {material.name}. Her ground and her accent have to differ."
  }
}

pub fn shortfall(attempt: Attempt) -> Text {
  "{attempt.maker}’s case was {attempt.percent}% to her taste, where {needed_percent}% is needed."
}

pub fn lineage(jeweler: Jeweler) -> Text {
  mother = jeweler.mother else return "First of her line"
  crossed = jeweler.partner.map(partner => " crossed with {partner},") else ""
  "Daughter of {mother},{crossed} generation {jeweler.generation}"
}

pub fn namesakes(count: Size) -> Text {
  many = if count == 2 { "Two" } else { "{count}" }
  "{many} larvae had her mother’s name, and the save doesn’t say which she was. So her line stops here."
}

pub fn changes(mothers: Taste, hers: Taste) -> Text {
  changes = hers.changes_from(mothers)
    .map(changed => "{changed.name} from {liking(mothers, changed)} to {liking(hers, changed)}")
  if changes.is_empty() { return "The same taste as her mother." }
  "Changed from her mother: {changes.join(", and ")}."
}

pub fn workmanship(jeweler: Jeweler, case: Case) -> Text {
  percent = jeweler.taste.percent_met(case) else return "No pieces yet"
  "{case.tiles.size.with_noun("piece", "pieces")}, {percent}% to her taste"
}

// `loose` is how many pieces are in the basin already.
pub fn unpicking(case: Case, loose: Size) -> Text {
  going = "Its {case.tiles.size.with_noun("piece goes", "pieces go")} back in the basin."
  total = loose + case.tiles.size
  if total < capacity { return going }
  "{going} That will make {total.with_commas()} loose pieces, and scattering stops at {capacity}."
}

pub fn activity(activity: Activity, is_basin_empty: Bool) -> Text {
  match activity {
    :waiting if is_basin_empty => "Waiting for you to scatter something"
    :waiting => "Waiting for the pieces to settle"
    :fetching(piece) => "Fetching {piece.material.one}"
    :measuring(_) => "Measuring against her rim"
    :gluing => "Binding the best fit with silk"
    :trimming => "Trimming the old end"
    :pupating => "Sealed in, and growing wings"
  }
}
