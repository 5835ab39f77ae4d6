// A plan as an ordered list of rules, in which the first that matches a file decides it.
import ./paths { depth_of, is_inside, type_of }
import ./plan { Keep, Plan, Rule, nearest_keep }

part proofs/rules

pub fn matches(rule: Rule, path: Str) -> Bool {
  match rule {
    :exception(named) | :file(named, _) => named == path
    :kept_type(folder, file_type, _) => is_inside(path, folder) and type_of(path) == file_type
    :excluded_type(file_type) => type_of(path) == file_type
    :folder(folder, _) => is_inside(path, folder)
    :everything_else => true
  }
}

pub spec fn first_match(rules: [Rule], path: Str) -> Rule? {
  rules.first_where(rule => matches(rule, path))
}

pub fn in_order(plan: Plan) -> List<Rule> {
  // For every path, listed or not, the rule that decides is the one that the page shows.
  claim every path: Text { first_match(result, path) == plan.rule_for(path) }
  claim every rule in result { rule.is_well_formed() }

  ahead_of_types = exception_rules(plan) + file_rules(plan, true) + kept_rules(plan)
  the_rest = type_rules(plan) + file_rules(plan, false) + folder_rules(plan) + [:everything_else]
  prove every path: Text {
    first_match(ahead_of_types, path)
      == if plan.exceptions.has(path) or plan.has_kept_type(path) {
        some(plan.rule_for(path))
      } else {
        none
      }
  }

  prove every path: Text {
    plan.exceptions.has(path)
      or plan.has_kept_type(path)
      or first_match(the_rest, path) == plan.rule_for(path)
  }

  ahead_of_types + the_rest
}

fn exception_rules(plan: Plan) -> List<Rule> {
  claim every rule in result { rule.is_well_formed() }
  claim every path: Text {
    first_match(result, path)
      == if plan.exceptions.has(path) { some(Rule.exception(path)) } else { none }
  }

  plan.exceptions.keys().sorted().map(path => :exception(path))
}

// rsync can't skip a rule for one folder. So a kept type has a rule for the folder that keeps it,
// and for each with a choice inside that, deepest first.
fn kept_rules(plan: Plan) -> List<Rule> {
  claim every rule in result { rule.is_well_formed() }
  claim every path: Text {
    first_match(result, path)
      == if nearest_keep(plan.keeps, path) is some(keep) {
        some(keep.narrow(plan.folder_rule(path)))
      } else {
        none
      }
  }

  places = kept_places(plan)
  rules = places.map(it => rule_at(plan, it))
  prove every path: Text {
    first_match(rules, path)
      == if nearest_keep(plan.keeps, path) is some(keep) {
        some(keep.narrow(plan.folder_rule(path)))
      } else {
        none
      }
  } by {
    deepest_place_decides(plan, places, rules, path)
  }

  rules
}

fn rule_at(plan: Plan, place: Keep) -> Rule {
  :kept_type(place.folder, place.file_type, plan.takes_new_files(place.folder))
}

fn kept_places(plan: Plan) -> List<Keep> {
  claim every place: Keep { result.has(place) == is_kept_place(plan, place) }
  claim every place in result {
    paths.is_folder_path(place.folder) and paths.is_type(place.file_type)
  }

  claim is_deepest_first(result)

  var places = copy plan.keeps
  for keep in plan.keeps {
    invariant every place in places { is_kept_place(plan, place) }
    invariant every place in plan.keeps { places.has(place) }
    invariant every done in plan.keeps {
      _rest.has(done) or every place: Keep {
        if is_choice_in(plan, done, place) { places.has(place) }
      }
    }

    add_choices_in(plan, keep, edit places)
  }

  by_name = places.keys().sorted_by(it => (it.file_type[..], it.folder[..]))
  by_name.sorted_by(it => -depth_of(it.folder))
}

fn add_choices_in(plan: Plan, keep: Keep, edit places: Set<Keep>) {
  claim every place: Keep {
    places.has(place) == ((old places).has(place) or is_choice_in(plan, keep, place))
  }

  for folder, _ in plan.folders {
    invariant every place: Keep {
      places.has(place)
        == ((old places).has(place)
          or (is_choice_in(plan, keep, place) and not _rest.has(place.folder)))
    }

    if is_inside(folder, keep.folder) { places.add(Keep { ..keep, folder }) }
  }
}

fn type_rules(plan: Plan) -> List<Rule> {
  claim every rule in result { rule.is_well_formed() }
  claim every path: Text {
    first_match(result, path)
      == if type_of(path) is some(file_type) and plan.excluded_types.has(file_type) {
        some(Rule.excluded_type(file_type))
      } else {
        none
      }
  }

  plan.excluded_types.keys().sorted().map(file_type => :excluded_type(file_type))
}

// A choice for a file of an excluded type stays in the plan, but its rule would never be reached.
// Those for files of a kept type are written apart from the rest, ahead of the types.
fn file_rules(plan: Plan, of_kept_types: Bool) -> List<Rule> {
  claim every rule in result { rule.is_well_formed() }
  claim every path: Text {
    first_match(result, path)
      == if plan.files.get(path) is some(is_ticked)
          and plan.has_kept_type(path) == of_kept_types
          and not plan.has_excluded_type(path) {
            some(Rule.file(path, is_ticked))
          } else {
            none
          }
  }

  named = plan.files.keys().filter(path => {
    plan.has_kept_type(path) == of_kept_types and not plan.has_excluded_type(path)
  })

  named_rules(plan.files, named.sorted())
}

fn named_rules(choices: Map<Text, Bool>, named: [Text]) -> List<Rule> {
  proved require every path in named { choices.has(path) and paths.is_file(path) }
  claim every rule in result { rule.is_well_formed() }
  claim every path: Text {
    first_match(result, path)
      == if named.has(path) { some(Rule.file(path, choices[path])) } else { none }
  }

  named.map(path => :file(path, choices[path]))
}

// The deepest folders come first, so a file meets its nearest choice before any other.
fn folder_rules(plan: Plan) -> List<Rule> {
  claim every rule in result { rule.is_well_formed() }
  claim every path: Text {
    (first_match(result, path) else :everything_else) == plan.folder_rule(path)
  }

  folders = plan.folders.keys().sorted().sorted_by(folder => -depth_of(folder))
  rules = folders.map(folder => Rule.folder(folder, plan.folders[folder]))
  prove every path: Text {
    (first_match(rules, path) else :everything_else) == plan.folder_rule(path)
  } by {
    if plan.folder_rule(path) is :folder(nearest, _) {
      if folders.find(nearest) is some(place) {
        prove matches(rules[place], path)
        prove every earlier in 0..place {
          if is_inside(path, folders[earlier]) { folders[earlier] == nearest }
        } by {
          paths.nearer_is_deeper(path, folders[earlier], nearest)
        }
      }
    }
  }

  rules
}
