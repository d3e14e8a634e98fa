// How a set of coils is written on the command line and in reports: `none`, or a list of delays.
import ./model { CoilDelay }
import ./tick_list

const no_coils = "none"

// Returns the coils in the order that they're written.
pub fn parse(name: Str) -> List<CoilDelay>? {
  if name == no_coils { return List<CoilDelay>() }

  delays = try tick_list.parse(name, model.delay_cap, model.max_coils)
  delays.map(delay => CoilDelay(delay))
}

pub fn format(coils: [CoilDelay]) -> Text {
  if coils.is_empty() { no_coils } else { tick_list.format(coils) }
}

expect parse("none") == [] and format([]) == "none"
expect parse("4,1x2") == [4, 1, 1] and format([1, 1, 4]) == "1x2,4"
expect parse("") is none and parse("none,1") is none
