// What each field may hold. Fields that aren't listed here are ignored, as BeerXML asks.
import ./number { Number }
import ./records { Kind, Record, Value }
import ./units { Measure, StoredIn }

pub type Format = text | choice(List<Text>) | quantity(Measure) | records

// The fields by which a record can declare its type.
pub const type_tags: [Str] = ["USE", "TYPE", "FORM"]

pub table format_of(kind: Kind, tag: Str) -> Format? {
  _            | "NAME" or "VERSION"                    => :text
  :recipe      | "TYPE"                                 => :choice(["Extract", "Partial Mash", "All Grain"])
  :recipe      | "BREWER" or "NOTES"                    => :text
  :recipe      | "BATCH_SIZE" or "BOIL_SIZE"            => :quantity(:large_volume)
  :recipe      | "BOIL_TIME"                            => :quantity(:short_time)
  :recipe      | "EFFICIENCY"                           => :quantity(:yield)
  :recipe      | "OG" or "FG"                           => :quantity(:gravity)
  :recipe      | "STYLE" or "FERMENTABLES" or "HOPS" or "YEASTS" or "MASH" => :records
  :fermentable | "TYPE"                                 => :choice(["Grain", "Sugar", "Extract", "Dry Extract", "Adjunct"])
  :fermentable | "AMOUNT"                               => :quantity(:large_weight)
  :fermentable | "YIELD"                                => :quantity(:yield)
  :fermentable | "COLOR"                                => :quantity(:grain_color)
  :fermentable | "ADD_AFTER_BOIL"                       => :choice(["TRUE", "FALSE"])
  :hop         | "USE"                                  => :choice(["Boil", "Dry Hop", "Mash", "First Wort", "Aroma"])
  :hop         | "TYPE"                                 => :choice(["Bittering", "Aroma", "Both"])
  :hop         | "FORM"                                 => :choice(["Pellet", "Plug", "Leaf"])
  :hop         | "AMOUNT"                               => :quantity(:small_weight)
  :hop         | "TIME"                                 => :quantity(:short_time)
  :hop         | "ALPHA" or "BETA" or "HSI"             => :quantity(:share)
  :hop         | "HUMULENE" or "CARYOPHYLLENE" or "COHUMULONE" or "MYRCENE" => :quantity(:share)
  :hop         | "ORIGIN"                               => :text
  :yeast       | "TYPE"                                 => :choice(["Ale", "Lager", "Wheat", "Wine", "Champagne"])
  :yeast       | "FORM"                                 => :choice(["Liquid", "Dry", "Slant", "Culture"])
  :yeast       | "AMOUNT"                               => :quantity(:small_volume)
  :yeast       | "AMOUNT_IS_WEIGHT"                     => :choice(["TRUE", "FALSE"])
  :yeast       | "ADD_TO_SECONDARY"                     => :choice(["TRUE", "FALSE"])
  :yeast       | "LABORATORY" or "PRODUCT_ID"           => :text
  :yeast       | "MIN_TEMPERATURE" or "MAX_TEMPERATURE" => :quantity(:temperature)
  :yeast       | "ATTENUATION"                          => :quantity(:share)
  :mash        | "GRAIN_TEMP" or "SPARGE_TEMP"          => :quantity(:temperature)
  :mash        | "MASH_STEPS"                           => :records
  :mash_step   | "TYPE"                                 => :choice(["Infusion", "Temperature", "Decoction"])
  :mash_step   | "INFUSE_AMOUNT"                        => :quantity(:mash_volume)
  :mash_step   | "STEP_TEMP" or "END_TEMP"              => :quantity(:temperature)
  :mash_step   | "STEP_TIME" or "RAMP_TIME"             => :quantity(:short_time)
  _            | _                                      => none
}

// Returns whether any kind of record has a field with this tag.
pub fn is_field(tag: Str) -> Bool { Kind.all.any(kind => format_of(kind, tag) is not none) }

// Like `format_of`, but allows for the fields whose measure depends on another field of the record.
pub fn format_in(record: Record, tag: Str) -> Format? {
  claim stored_in(record, tag)
    == if result is some(:quantity(measure)) { measure.stored_in() } else { none }

  match (record.kind, tag) {
    (:yeast, "AMOUNT") if record.declares("AMOUNT_IS_WEIGHT", "TRUE") => :quantity(:small_weight)
    (:hop, "TIME") if record.declares("USE", "Dry Hop") => :quantity(:long_time)
    (:fermentable, "COLOR") if record.declares("TYPE", "Extract") => :quantity(:extract_color)
    else => format_of(record.kind, tag)
  }
}

// What BeerXML stores a field in, or none if it isn't a number. It's written apart from
// `format_of`, so that a slip there is caught.
pub spec fn stored_in(record: Record, tag: Str) -> StoredIn? {
  match (record.kind, tag) {
    (:fermentable | :hop, "AMOUNT") => :kilograms
    (:yeast, "AMOUNT") => if record.declares("AMOUNT_IS_WEIGHT", "TRUE") {
      :kilograms
    } else {
      :liters
    }
    (:recipe, "BATCH_SIZE" | "BOIL_SIZE") | (:mash_step, "INFUSE_AMOUNT") => :liters
    (:yeast, "MIN_TEMPERATURE" | "MAX_TEMPERATURE") => :celsius
    (:mash, "GRAIN_TEMP" | "SPARGE_TEMP") | (:mash_step, "STEP_TEMP" | "END_TEMP") => :celsius
    (:recipe, "BOIL_TIME") | (:hop, "TIME") | (:mash_step, "STEP_TIME" | "RAMP_TIME") => :minutes
    (:recipe, "EFFICIENCY") | (:fermentable, "YIELD") | (:yeast, "ATTENUATION") => :percent
    (:hop, "ALPHA" | "BETA" | "HSI") => :percent
    (:hop, "HUMULENE" | "CARYOPHYLLENE" | "COHUMULONE" | "MYRCENE") => :percent
    (:fermentable, "COLOR") => if record.declares("TYPE", "Extract") { :srm } else { :lovibond }
    (:recipe, "OG" | "FG") => :gravity
    else => none
  }
}

// Says what's wrong with a value, in words that follow its tag, or returns none if it's fine.
pub fn Format.objection(self, value: Value) -> Text? {
  text = match value {
    :conflicting => return "is given more than once"
    :nested => return if self is :records { none } else { "holds elements in place of a value" }
    :text(text) => text
  }

  expected = try @unmet_expectation(text)
  "is \"{text}\", but has to be {expected}"
}

fn Format.unmet_expectation(self, text: Str) -> Text? {
  match self {
    :text => none
    :records => "made of elements"
    :choice(choices) => {
      if choices.any(choice => choice.equals_no_case_ascii(text)) { return none }
      "one of {choices.join(", ")}"
    }
    :quantity(measure) => {
      number = Number.read(text) else return "a plain number, such as 1.5"
      if number.compare(measure.least) < 0 {
        return "at least {measure.least.text().without_trailing_zeros()}"
      }

      most = try measure.most
      if number.compare(most) > 0 { "at most {most.text().without_trailing_zeros()}" } else { none }
    }
  }
}
