import ../rules/detours { common_detours }
import ../rules/study { Study }

pub view DetourList(study: Study) {
  live found = common_detours(study)

  <section class="panel">
    <h2>"Common detours"</h2>
    if @found.is_empty() {
      <p class="muted">"Nobody has strayed from a task's expected screens."</p>
    }
    <ol class="bare-list detours">
      for detour in @found key (detour.task.id, detour.screen.id) {
        <li>
          <p class="went">
            <strong>{detour.rate.text()}</strong>" went to " <b>{detour.screen.name}</b>
          </p>
          <p class="during">"during “{detour.task.title}”"</p>
          <small class="muted">
            "Expected: {study.screen_names(detour.task.route).join(" → ")}"
          </small>
          <small class="muted who">{detour.participants.join(", ")}</small>
        </li>
      }
    </ol>
  </section>
}
