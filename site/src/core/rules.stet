// A plan as an ordered list of rules, in which the first that matches a file decides it.
import ./paths { depth_of, is_inside, type_of }
import ./plan { Keep, Plan, Rule }

pub fn matches(rule: Rule, path: Str) -> Bool {
  match rule {
    :exception(named) | :file(named, _) => named == path
    :kept_type(folder, file_type, _) => is_inside(path, folder) and type_of(path) == file_type
    :excluded_type(file_type) => type_of(path) == file_type
    :folder(folder, _) => is_inside(path, folder)
    :everything_else => true
  }
}

pub spec fn first_match(rules: [Rule], path: Str) -> Rule? {
  rules.first_where(rule => matches(rule, path))
}

pub fn in_order(plan: Plan) -> List<Rule> {
  // For every path, listed or not, the rule that decides is the one that the page shows.
  claim every path: Text { first_match(result, path) == plan.rule_for(path) }
  claim every rule in result { rule.is_well_formed() }

  exception_rules(plan)
    + file_rules(plan, true)
    + kept_rules(plan)
    + type_rules(plan)
    + file_rules(plan, false)
    + folder_rules(plan)
    + [:everything_else]
}

fn exception_rules(plan: Plan) -> List<Rule> {
  claim every rule in result { rule.is_well_formed() }
  claim every path: Text {
    first_match(result, path)
      == if plan.exceptions.has(path) { some(Rule.exception(path)) } else { none }
  }

  plan.exceptions.keys().sorted().map(path => :exception(path))
}

// rsync can't skip a rule for one folder. So a kept type has a rule for the folder that keeps it,
// and for each with a choice inside that, deepest first.
fn kept_rules(plan: Plan) -> List<Rule> {
  var places = Set<Keep>()
  for keep in plan.keeps {
    places.add(keep)
    for folder, _ in plan.folders {
      if is_inside(folder, keep.folder) { places.add(Keep { ..keep, folder }) }
    }
  }

  by_name = places.keys().sorted_by(it => (it.file_type[..], it.folder[..]))
  by_name
    .sorted_by(it => -depth_of(it.folder))
    .map(it => :kept_type(it.folder, it.file_type, plan.takes_new_files(it.folder)))
}

fn type_rules(plan: Plan) -> List<Rule> {
  claim every rule in result { rule.is_well_formed() }
  claim every path: Text {
    first_match(result, path)
      == if type_of(path) is some(file_type) and plan.excluded_types.has(file_type) {
        some(Rule.excluded_type(file_type))
      } else {
        none
      }
  }

  plan.excluded_types.keys().sorted().map(file_type => :excluded_type(file_type))
}

// A choice for a file of an excluded type stays in the plan, but its rule would never be reached.
// Those for files of a kept type are written apart from the rest, ahead of the types.
fn file_rules(plan: Plan, of_kept_types: Bool) -> List<Rule> {
  claim every rule in result { rule.is_well_formed() }
  claim every path: Text {
    if not plan.has_excluded_type(path) {
      first_match(result, path)
        == if plan.files.get(path) is some(is_ticked) {
          some(Rule.file(path, is_ticked))
        } else {
          none
        }
    }
  }

  named = plan.files.keys().filter(path => {
    plan.has_kept_type(path) == of_kept_types and not plan.has_excluded_type(path)
  })

  named.sorted().map(path => :file(path, plan.files[path]))
}

// The deepest folders come first, so a file meets its nearest choice before any other.
fn folder_rules(plan: Plan) -> List<Rule> {
  claim every rule in result { rule.is_well_formed() }
  claim every path: Text {
    (first_match(result, path) else :everything_else) == plan.folder_rule(path)
  }

  folders = plan.folders.keys().sorted().sorted_by(folder => -depth_of(folder))
  rules = folders.map(folder => Rule.folder(folder, plan.folders[folder]))
  prove every path: Text {
    (first_match(rules, path) else :everything_else) == plan.folder_rule(path)
  } by {
    if plan.folder_rule(path) is :folder(nearest, _) {
      prove folders.has(nearest)
      if folders.find(nearest) is some(place) {
        prove matches(rules[place], path)
        prove every earlier in 0..place {
          if is_inside(path, folders[earlier]) { folders[earlier] == nearest }
        } by {
          paths.nearer_is_deeper(path, folders[earlier], nearest)
        }

        prove first_match(rules, path) == rules[place]
      }
    }
  }

  rules
}
