import ../rules/detours { is_off_route }
import ../rules/ids { ScreenId }
import ../rules/study { Study, Task }

// Screens in order, with arrows between them. With `during`, that task's detours are marked.
pub view Route(study: Study, screens: [ScreenId], during: Task? = none) {
  for index, screen in screens key index {
    if index > 0 { " → " }
    <bdi class.detour={during is some(task) and is_off_route(task, screen)}>
      {study.screen_name(screen)}
    </bdi>
  }
}
