import ../rules/ids { ProblemId }
import ../rules/study { Problem }

pub view ProblemSelect(problems: [Problem], chosen: ProblemId?, on.choose: ProblemId?, ...select) {
  <select
    value={chosen.map(id => Int(id))}
    on.change={on.choose(value.map(number => ProblemId(number)))}
    ...
  >
    <option value="">"Not filed"</option>
    for problem in problems { <option value="{Int(problem.id)}">{problem.title}</option> }
  </select>
}
