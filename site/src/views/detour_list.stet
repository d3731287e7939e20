import ../rules/detours { Detour, common_detours, shown_and_folded }
import ../rules/study { Study }
import ./route { Route }

pub view DetourList(study: Study) {
  live found = common_detours(study)

  <section class="panel">
    <h2>"Common detours"</h2>
    if @found.is_empty() {
      <p class="muted">"Nobody has strayed from a task's expected screens."</p>
    }
    (shown, folded) = shown_and_folded(@found)
    if not shown.is_empty() { <Detours study={study} detours={shown}/> }
    if not folded.is_empty() {
      <details class="folded">
        <summary>"{folded.size.with_noun("detour", "detours")} that only one person took"</summary>
        <Detours study={study} detours={folded}/>
      </details>
    }
  </section>
}

view Detours(study: Study, detours: [Detour]) {
  <ol class="bare-list detours">
    for detour in detours key (detour.task.id, detour.screen.id) {
      <li>
        <p class="went">
          <strong>{detour.rate.text()}</strong>" went to " <b>{detour.screen.name}</b>
        </p>
        <p class="during">"during “{detour.task.title}”"</p>
        <small class="muted">"Expected: " <Route study={study} screens={detour.task.route}/></small>
        <small class="muted who">{detour.participants.join(", ")}</small>
      </li>
    }
  </ol>
}
