// A plain, slow version of the program, written from README.md. It calls none of the real code.

// With so few functions, rules overlap and stacks repeat themselves.
pub const function_count = 12

pub type Function = Int where 0 <= it < function_count
pub type Kind = ignore | retain | same

// A function and up to two that follow it.
pub data Run { first: Function, extra: Extra }
pub type Extra = Int where 0 <= it <= 2
pub type Runs = List<Run> where 1 <= it.size <= 2
pub data Rule { kind: Kind, runs: Runs }
pub type RuleList = List<Rule> where it.size <= 6
pub type Cycles = Int where 0 <= it <= 8
pub data RuleSet { rules: RuleList, cycles: Cycles? }

// `base` is added to every function's number.
pub fn RuleSet.file_text(self, base: Int = 0) -> Text {
  var text = if @cycles is some(limit) { "cycles {limit}\n" } else { "" }
  for rule in @rules {
    text.add(rule.kind.name)
    for run in rule.runs {
      text.add(" {base + run.first}")
      if run.extra > 0 { text.add("-{base + run.first + run.extra}") }
    }

    text.add("\n")
  }

  text
}

fn Rule.functions(self) -> List<Int> {
  @runs.flat_map(run => List.filled_by(run.extra + 1, step => run.first + step))
}

fn RuleSet.equivalents(self, function: Int) -> List<Int> {
  var found: List<Int> = [function]
  for _ in @rules {
    for rule in @rules {
      if rule.kind is :same and rule.functions().any(named => found.has(named)) {
        for named in rule.functions() { found.push_unique(named) }
      }
    }
  }

  found
}

fn RuleSet.says(self, kind: Kind, function: Int) -> Bool {
  equivalents = @equivalents(function)
  @rules.any(rule => rule.kind == kind and rule.functions().any(named => equivalents.has(named)))
}

pub fn RuleSet.name(self, function: Int) -> Int { @equivalents(function).sorted()[0] }

pub fn RuleSet.retains(self, function: Int) -> Bool { @says(:retain, function) }

pub fn RuleSet.ignores(self, function: Int) -> Bool {
  @says(:ignore, function) and not @retains(function)
}
