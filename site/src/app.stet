// The page: the field, with its controls laid over it.
import widgets/toasts
import widgets/tooltips
import ./gpu_watch
import ./hand
import ./header
import ./signs
import ./toolbar

view Page() {
  <main class="dark" on.keydown={toolbar.press(event)}>
    <hand.Field/>
    <signs.Signs/>
    if gpu_watch.has_gpu == false { <p class="no-gpu">"This page needs WebGPU."</p> }
    <header.Header/>
    <toolbar.Toolbar/>
    <tooltips.Tooltips/>
    <toasts.ToastList/>
  </main>
}
