import ../rules/completion { TaskResult }

pub view ResultBadge(outcome: TaskResult) {
  <span class="result result-{outcome.name}">{outcome.label}</span>
}

pub view ResultLegend(children: view()) {
  <ul class="bare-list legend">
    for kind in TaskResult.all if kind != :not_tried {
      <li><span class="result-swatch result-{kind.name}"></span>{kind.label}</li>
    }
    children()
  </ul>
}
