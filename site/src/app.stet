import site
import widgets/dialog
import widgets/toasts
import ./views/home { Home }
import ./views/project_screen { ProjectScreen }
import ./workspace

const config = site.Config { base: "./" }

view Page() {
  if workspace.project is some(project) {
    <ProjectScreen key={workspace.open_id} project={project}/>
  } else {
    <Home/>
  }
  <toasts.ToastList/>
  <dialog.ConfirmDialog/>
}
