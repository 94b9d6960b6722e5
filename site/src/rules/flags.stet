// What's wrong with a mooring, with what would put it right. This gathers the flags. Each one's
// cause and words are together in flags/, and flags/specification.stet says when each is due.
import ./flags/depths { depth_flags, surface_flag }
import ./flags/loads { anchor_flag, load_flags }
import ./flags/slack { slack_flags }
import ./flags/slips { slip_flags }
import ./flags/specification { are_complete, are_due, covers, covers_either }
import ./flags/stranding { recovery_flag, stranded_flags }
import ./survey { Survey }

// An index is a place among all the parts, hardware included, and so are a slack section's ends.
pub type Fault =
  | slack(first: Size, last: Size)
  | overloaded(index: Size)
  | light_anchor
  | no_anchor
  | at_surface
  | no_release
  | below_release(index: Size)
  | hanging_anchor(index: Size)
  | sinking_float(index: Size)
  | unrecoverable
  | off_depth(index: Size)

// A flag that might be accepted is worded in these. A Literal can't have a hole, so no figure can
// slip into the fixed words.
pub type Phrase =
  | words(Literal)
  | figure(Text)
  | name(Text)  // Which row or piece it is, by its number or its name.

// `figures` has each figure in the words, as it's written there. An acceptance lapses if any of
// them changes.
pub type Flag {
  pub readonly fault: Fault,
  pub readonly is_grave: Bool,
  pub readonly title: Text,
  pub readonly detail: Text,
  pub readonly figures: List<Text>,
}

pub fn Flag.new(fault: Fault, title: [Phrase], detail: [Phrase], is_grave: Bool = false) -> Flag {
  var figures = List<Text>()
  (heading, explanation) = (write_out(title, edit figures), write_out(detail, edit figures))
  Flag { fault, is_grave, title: heading, detail: explanation, figures }
}

fn write_out(phrases: [Phrase], edit figures: List<Text>) -> Text {
  var text = ""
  for phrase in phrases {
    match phrase {
      :words(words) => text.add(words)
      :name(name) => text.add(name)
      :figure(figure) => {
        text.add(figure)
        figures.push(figure)
      }
    }
  }

  text
}

// These kinds are never accepted, so their figures needn't be told from their other words.
pub fn Flag.always_shown(
  fault: Fault,
  take title: Text,
  take detail: Text,
  is_grave: Bool = false,
) -> Flag {
  proved require fault is :slack(_, _)
    | :overloaded(_)
    | :no_anchor
    | :at_surface
    | :below_release(_)

  Flag { fault, is_grave, title, detail, figures: [] }
}

// Returns the grave flags first.
pub fn flags_of(survey: Survey) -> List<Flag> {
  claim are_due(result, survey) and are_complete(result, survey)
  claim every later in 1..result.size { result[later - 1].is_grave or not result[later].is_grave }

  if survey.all.is_empty() { return [] }
  (slack, loads, whole) = (slack_flags(survey), load_flags(survey), whole_mooring_flags(survey))
  (stranded, slips, depths) = (stranded_flags(survey), slip_flags(survey), depth_flags(survey))
  prove every fault: Fault {
    match fault {
      :slack(_, _) => true
      :overloaded(_) => covers(loads, fault, survey)
      :below_release(_) => covers(stranded, fault, survey)
      :hanging_anchor(_) | :sinking_float(_) => covers(slips, fault, survey)
      :off_depth(_) => covers(depths, fault, survey)
      else => covers(whole, fault, survey)
    }
  }

  // Joining the lists loses no flag. Saying so for each in turn keeps the proof quick.
  proof covers_either(slack, loads, survey)
  proof covers_either(slack + loads, whole, survey)
  proof covers_either(slack + loads + whole, stranded, survey)
  proof covers_either(slack + loads + whole + stranded, slips, survey)
  proof covers_either(slack + loads + whole + stranded + slips, depths, survey)
  flags = slack + loads + whole + stranded + slips + depths
  prove are_complete(flags, survey)
  grave_first(flags)
}

fn grave_first(flags: [Flag]) -> List<Flag> {
  claim every flag in result {
    any other in flags { other == flag }
  }

  claim every flag in flags {
    any other in result { other == flag }
  }

  claim every later in 1..result.size { result[later - 1].is_grave or not result[later].is_grave }

  flags.sorted_by(flag => not flag.is_grave)
}

fn whole_mooring_flags(survey: Survey) -> List<Flag> {
  proved require not survey.all.is_empty()
  claim are_due(result, survey)
  claim covers(result, :light_anchor, survey) and covers(result, :no_anchor, survey)
  claim covers(result, :at_surface, survey)
  claim covers(result, :no_release, survey) and covers(result, :unrecoverable, survey)

  [anchor_flag(survey), surface_flag(survey), recovery_flag(survey)].filter_map(flag => flag)
}
