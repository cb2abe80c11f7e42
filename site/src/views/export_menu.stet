// Ways to take the work out of this browser.
import browser
import icons { Icon }
import json
import widgets/menus
import widgets/toasts
import ../planner
import ../project { Project }
import ../report
import ../workspace

pub view ExportMenu(project: Project) {
  live is_empty = planner.is_busy or planner.items.is_empty()

  fn download(text: Str, extension: Str) {
    Files.download(File([text], "{project.feature.name}.{extension}"))
  }

  fn download_csv() {
    if planner.plan is some(plan) {
      download(report.spreadsheet(project, plan, planner.items), "csv")
    }
  }

  fn copy_markdown() {
    if planner.plan is some(plan) {
      copy_text(report.markdown(project, plan, planner.items, workspace.is_stopping_now))
    }
  }

  <menus.Menu aria-label="Export">
    view label() {
      <Icon name={icons.share}/> <span class="wide-only">"Export"</span>
    }
    <menus.MenuItem disabled={@is_empty} on.click={copy_markdown()}>
      "Copy as Markdown"
    </menus.MenuItem>
    <menus.MenuItem disabled={@is_empty} on.click={download_csv()}>
      "Download the cases as CSV"
    </menus.MenuItem>
    <menus.MenuItem disabled={@is_empty} on.click={print_checklist()}>
      "Print the checklist"
    </menus.MenuItem>
    <menus.MenuItem on.click={download(json.encode(project), "json")}>
      "Save a file to open later"
    </menus.MenuItem>
  </menus.Menu>
}

action copy_text(text: Text) {
  skip if running

  if await Clipboard.write(text) {
    toasts.show("Copied the checklist.", kind: :success)
  } else {
    toasts.show("This browser wouldn't copy it.", kind: :error)
  }
}

action print_checklist() {
  skip if running

  workspace.show(:checklist)
  await next_draw()
  Window.print()
}
