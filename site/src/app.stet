// The page: the field, with its controls laid over it.
import widgets/toasts
import widgets/tooltips
import ./toolbar
import ./hand
import ./header
import ./session
import ./signs

view Page() {
  <main class="dark" on.keydown={toolbar.press(event)}>
    <hand.Field/>
    <signs.Signs/>
    if session.has_gpu == false { <p class="no-gpu">"This page needs WebGPU."</p> }
    <header.Header/>
    <toolbar.Toolbar/>
    <tooltips.Tooltips/>
    <toasts.ToastList/>
  </main>
}
