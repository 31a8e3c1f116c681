// The packing list: how many of each stock cable to take.
import ./cabling { Run }
import ./site { CableType }

// The runs that take one stock cable, by their labels, and how many more to take as spares.
pub data Line { cable_type: Size, stock: Size, labels: List<Text>, spares: Int }

pub fn Line.quantity(self) -> Int { @labels.size + @spares }

fn takes(run: Run, cable_type: Size, stock: Size) -> Bool {
  run.connection.cable_type == cable_type and run.stock == stock
}

// Lines are in the order of the cable types, and of their stock.
pub fn list(cable_types: [CableType], runs: [Run]) -> List<Line> {
  require every run in runs {
    run.connection.cable_type < cable_types.size
      and run.stock < cable_types[run.connection.cable_type].stock.size
  }

  // Every run's cable is on the list, just once.
  claim every run in runs { is_listed(result, run) }
  claim every i in 0..result.size {
    every j in 0..i { is_before(result[j], result[i]) }
  }

  // A line has the labels of its own runs, in order, and no line is there for nothing.
  claim every line in result { has_own_labels(line, runs) and not line.labels.is_empty() }

  // So whoever looks up a run's label finds it beside that run's cable, and beside no other.
  claim if cabling.has_distinct_labels(runs) {
    every line in result {
      every run in runs { line.labels.has(run.label) == is_for(line, run) }
    }
  }

  // A line's spares are its type's share of its runs, rounded up. Its quantity is one for each run,
  // plus those.
  claim every line in result { has_right_spares(line, cable_types) }
  claim every line in result {
    line.quantity() == runs.count(run => is_for(line, run)) + line.spares
  }

  // So a cable has a spare of its own length just if its type has spares.
  claim every run in runs {
    every line in result {
      if is_for(line, run) {
        (line.spares >= 1) == (cable_types[run.connection.cable_type].spare_share > 0)
      }
    }
  }

  var lines = List<Line>()
  for cable_type in 0..cable_types.size {
    for stock in 0..cable_types[cable_type].stock.size {
      invariant every run in runs {
        if (run.connection.cable_type, run.stock) < (cable_type, stock) { is_listed(lines, run) }
      }

      invariant every line in lines {
        (line.cable_type, line.stock) < (cable_type, stock)
          and has_own_labels(line, runs)
          and has_right_spares(line, cable_types)
      }

      labels = runs.filter(run => takes(run, cable_type, stock)).map(run => run.label)
      spares = (labels.size * cable_types[cable_type].spare_share).ceil_div(100)
      if not labels.is_empty() { lines.push(Line { cable_type, stock, labels, spares }) }
    }
  }

  lines
}

spec fn is_for(line: Line, run: Run) -> Bool {
  line.cable_type == run.connection.cable_type and line.stock == run.stock
}

spec fn is_listed(lines: [Line], run: Run) -> Bool {
  any line in lines { is_for(line, run) }
}

spec fn has_own_labels(line: Line, runs: [Run]) -> Bool {
  line.labels == runs.filter(run => is_for(line, run)).map(run => run.label)
}

spec fn has_right_spares(line: Line, cable_types: [CableType]) -> Bool {
  if line.cable_type >= cable_types.size { return false }
  hundredths = line.labels.size * cable_types[line.cable_type].spare_share
  100 * (line.spares - 1) < hundredths <= 100 * line.spares
}

spec fn is_before(a: Line, b: Line) -> Bool {
  a.cable_type < b.cable_type or (a.cable_type == b.cable_type and a.stock < b.stock)
}
