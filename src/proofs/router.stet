// The lemmas behind the simulated router's claims.
part of router

proof fn tally_from_is_a_sum(section: Section, at: Int, mention: Mention) {
  require 0 <= at <= section.sections.size
  decreases section.sections.size - at
  claim section.tally_from(at, mention)
    == section.sections.entry_list()[at..].sum(inner => inner.value.tally(mention))

  if at < section.sections.size { tally_from_is_a_sum(section, at + 1, mention) }
}

proof fn tally_is_a_sum(section: Section, mention: Mention) {
  about section.tally(mention)
  claim section.tally(mention)
    == section.lines.entry_list().sum(held => held.value.sum(line => mentions(line, mention)))
      + section.sections.entry_list().sum(inner => inner.value.tally(mention))

  tally_from_is_a_sum(section, 0, mention)
}

proof fn equal_sections_agree(one: Section, other: Section, entries: [Frozen<Entry>]) {
  claim if one == other and other.has_settings(entries) { one.has_settings(entries) }

  prove every entry in entries {
    if one == other and other.has_settings(entries) and entry.line.slot is :section(header) {
      one.sections.get(header) is some(inner) and inner.has_settings(entry.children)
    }
  } by {
    if entry.line.slot is :section(name)
        and one.sections.get(name) is some(a)
        and other.sections.get(name) is some(b) {
      equal_sections_agree(a, b, entry.children)
    }
  }
}

proof fn settings_are_unique(section: Section, first: [Frozen<Entry>], second: [Frozen<Entry>]) {
  claim if section.has_settings(first) and section.has_settings(second) {
    same_settings(first, second)
  }

  prove every one in first {
    every other in second {
      if section.has_settings(first)
          and section.has_settings(second)
          and one.line.slot is :section(_)
          and one.line.slot == other.line.slot {
        same_settings(one.children, other.children)
      }
    }
  } by {
    if one.line.slot is :section(header) and section.sections.get(header) is some(inner) {
      settings_are_unique(inner, one.children, other.children)
    }
  }
}
