// Finds where a student went back to code that they had already run.
import ./replay { Run }

// Positions among the attempt's runs.
pub data Return { run: Int, first_tried_in: Int }

// Running the same code twice in a row isn't a return, since the student never left it.
pub fn find(runs: [Run]) -> List<Return> {
  claim every found in result { 0 <= found.first_tried_in < found.run < runs.size }

  var returns = List<Return>(), first_runs = Map<List<Text>, Int>()
  for index, run in runs {
    invariant every _, first in first_runs { first >= 0 }

    first = first_runs.get_or_insert(run.code, index)
    if first < index and runs[index - 1].code != run.code {
      returns.push(Return { run: index, first_tried_in: first })
    }
  }

  returns
}
