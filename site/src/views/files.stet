// Taking a study out of the browser, and bringing one back.
import browser
import icons { Icon }
import uploads
import widgets/menus { Menu, MenuItem }
import widgets/toasts
import ../rules/backup
import ../rules/exports { log_csv, report_markdown }
import ../state/desk
import ../state/shelf

fn download(text: Str, extension: Str) {
  Files.download(File([text], "{desk.study.title}.{extension}"))
}

pub view ExportMenu() {
  <Menu class="no-print">
    view label() { <Icon name={icons.download}/>"Export" }
    <MenuItem on.click={Window.print()}>"Print the report"</MenuItem>
    <MenuItem on.click={download(report_markdown(desk.study), "md")}>"Report as Markdown"</MenuItem>
    <MenuItem on.click={download(log_csv(desk.study), "csv")}>"Logs as a spreadsheet"</MenuItem>
    <MenuItem on.click={download(backup.write(desk.study), "json")}>"Backup of the study"</MenuItem>
  </Menu>
}

// A backup opens as a study of its own, and so never replaces newer work.
action open_backup(file: File) {
  queue if running

  text = (await Files.read_text(file)) else ""
  match backup.read_back(text) {
    some(study) => shelf.add(study, :report)
    none => toasts.show("That file isn't a backup of a study, or it's damaged.", kind: :error)
  }
}

pub view OpenBackup() {
  <uploads.FileButton
    class="ghost"
    accept=".json"
    multiple={false}
    on.files={for file in value { open_backup(file) }}
  >
    "Open a backup"
  </uploads.FileButton>
}
