import ../rules/completion { TaskResult }

pub view ResultBadge(outcome: TaskResult) {
  <span class="result result-{outcome.name}">{outcome.label}</span>
}
