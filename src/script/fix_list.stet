// A list of fixes as text, which is how `--fix` takes one and how a comparison names one.
pub module

import ./fix { Fix }

const separator = ','

// This stands for an empty list. It's taken beside other names too, where it adds nothing.
const no_fixes = "none"

pub type BadName = empty | unknown(name: Text)

pub fn text(fixes: [Fix]) -> Text {
  if fixes.is_empty() { no_fixes } else { fixes.map(fix => fix.label).join("{separator}") }
}

pub fn parse(list: Str) -> List<Fix> fails BadName { list.split(separator).filter_map(fix_named) }

pub fn known_names() -> List<Str> { Fix.all.map(fix => fix.label) + [no_fixes] }

fn fix_named(name: Str) -> Fix? fails BadName {
  if name == no_fixes { return none }
  if name.is_empty() { fail BadName.empty }
  found = Fix.all.first_where(fix => fix.label == name) else fail BadName.unknown(name)
  found
}
