// The page: the field, with its controls laid over it.
import widgets/toasts
import widgets/tooltips
import ./bars
import ./hand
import ./session
import ./signs

view Page() {
  <main class="dark">
    <hand.Field/>
    <signs.Signs/>
    if session.has_gpu == false { <p class="no-gpu">"This page needs WebGPU."</p> }
    <bars.Toolbar/>
    <tooltips.Tooltips/>
    <toasts.ToastList/>
  </main>
}
