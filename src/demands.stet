// What the rules of a script's order ask of its steps. It's worked out once, however many orders
// are tried.
import ./config { Config }
import ./dismantling { Dismantling }
import ./edits { Edit }
import ./effect { Effect }
import ./precedence { Bundle, Precedence }
import ./rivals { RivalPair }
import ./sections { Sections }
import ./usage { Usage }

pub data Demands {
  sections: Sections,
  removal: Dismantling,
  removed_lists_intact: Precedence,
  first_match: Precedence,
  finish_before_use: Precedence,
  rival_pairs: List<RivalPair>,
  whole_sections: List<List<Bundle>>,
  adding_before_removing: Precedence,
  release_before_dismantling: Precedence,
  release_before_editing: Precedence,
}

pub fn Demands.of(steps: [Edit], effects: [Effect], before: Config, after: Config) -> Demands {
  edited = effects.map(found => found.edited[..])
  given = effects.map(found => found.added.references[..])
  taken = effects.map(found => found.removed.references[..])
  dismantled = edited.map(objects => objects.filter(object => not after.objects.has(object)))
  (was, now) = (Usage.of(before), Usage.of(after))
  (sections, removal) = (Sections.of(steps), Dismantling.of(before, after))
  Demands {
    removed_lists_intact: removal.releases_first(effects),
    first_match: sections.first_match(),
    finish_before_use: now.edits_before_uses(edited, given),
    rival_pairs: rivals.pairs_in(steps),
    whole_sections: sections.to_create_whole(),
    adding_before_removing: sections.adding_before_removing(),
    release_before_dismantling: was.uses_before_edits(dismantled.map(list => list[..]), taken),
    release_before_editing: was.uses_before_edits(edited, taken),
    sections,
    removal,
  }
}
