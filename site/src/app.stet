// The page's frame, which shows the first screen or one section of the open study.
import icons { Icon }
import widgets/dialog
import widgets/toasts
import widgets/tooltips
import ./rules/corrections
import ./rules/keeping { still_has, still_has_origin }
import ./rules/participants
import ./rules/soundness { is_sound }
import ./state/address { Section }
import ./state/desk
import ./state/device
import ./state/keys
import ./state/recovery
import ./state/shelf
import ./views/console_page { ConsolePage }
import ./views/disputes { Disputes }
import ./views/entry_dialog
import ./views/home { Home }
import ./views/plan_page { PlanPage }
import ./views/problems_page { ProblemsPage }
import ./views/report_page { ReportPage }
import ./views/sessions_page { SessionsPage }

// Undo can't bring back a study, or a session after a reload.
claim before shelf.remove(_) { dialog.confirm returned true }
claim before participants.remove_session(_, _) { dialog.confirm returned true }
claim never uses shelf.remove except [home.ask_to_delete]

// Where two tabs differ, neither version is given up without a yes.
claim before recovery.keep_only(_, _) { dialog.confirm returned true }
claim never uses recovery.settle except [recovery.keep_only, recovery.keep_both]

// Every study starts out sound, and every handler keeps it so. Nothing else saves one, apart from a
// choice between two tabs' versions.
claim before shelf.add(study, _) { is_sound(study) }

claim before desk.save(source, made) {
  if is_sound(source) { is_sound(made) }
}

claim never uses shelf.save except [shelf.add, desk.save]
claim never uses recovery.send_or_hold except [shelf.save, shelf.remove, recovery.keep_both]
claim never uses device.send except [recovery.send_or_hold, recovery.compare_and_send]

// No handler loses an entry, unless it removes that entry or its session. Nor does one change
// what was first logged, or the time, event, words or mark of any but the entry that it corrects.
claim before desk.save(source, made) {
  every session in source.sessions {
    every entry in session.entries {
      still_has(made.sessions, session.id, entry)
        or (still_has_origin(made.sessions, session.id, entry)
          and (corrections.correct_time_and_event(_, session.id, entry.id) called
            or corrections.put_back(_, session.id, entry.id) called))
        or corrections.remove_entry(_, session.id, entry.id) called
        or participants.remove_session(_, session.id) called
    }
  }
}

// Each of those is only done by its own control, which claims to do it to nothing else.
claim never uses corrections.correct_time_and_event except [entry_dialog.correct]
claim never uses corrections.reword_and_file except [entry_dialog.correct]
claim never uses corrections.put_back except [entry_dialog.restore]
claim never uses corrections.remove_entry except [entry_dialog.RemoveEntry]
claim never uses participants.remove_session except [sessions_page.remove]

view Page() at "/" {
  <title>
    if desk.has_study {
      "{address.section.label} · {desk.study.title}"
    } else {
      "Usability Session Notes"
    }
  </title>
  <div class="shell" on.keydown={keys.press(event)}>
    <header>
      <a class="brand" href="/" data-tip="All studies">
        <Icon name={icons.tally_5}/>"Session Notes"
      </a>
      if desk.has_study {
        <Navigation/>
        <Tools/>
      }
    </header>
    <Disputes/>
    if desk.has_study {
      <OpenSection key={address.open_key}/>
    } else if not device.is_loading {
      <Home/>
    }
    <dialog.ConfirmDialog/>
    <toasts.ToastList/>
    <tooltips.Tooltips/>
  </div>
}

view Navigation() {
  <nav aria-label="Study">
    for section in Section.all {
      <a
        href={address.link(address.open_key, section)}
        aria-current={if section == address.section { "page" }}
      >
        match section {
          :plan => <Icon name={icons.clipboard_list}/>
          :console => <Icon name={icons.circle_dot}/>
          :sessions => <Icon name={icons.users}/>
          :problems => <Icon name={icons.merge}/>
          :report => <Icon name={icons.list_ordered}/>
        }
        {section.label}
      </a>
    }
  </nav>
}

view Tools() {
  <div class="row tools">
    <button class="ghost" disabled={not desk.can_undo} on.click={desk.undo()}>
      <Icon name={icons.undo_2}/>"Undo"
    </button>
    <button
      class="ghost icon"
      aria-label="Redo"
      data-tip="Redo"
      disabled={not desk.can_redo}
      on.click={desk.redo()}
    >
      <Icon name={icons.redo_2}/>
    </button>
  </div>
}

view OpenSection() {
  match address.section {
    :plan => <PlanPage/>
    :console => <ConsolePage/>
    :sessions => <SessionsPage/>
    :problems => <ProblemsPage/>
    :report => <ReportPage/>
  }
}
