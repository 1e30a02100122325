// The page: the field, with its controls laid over it.
import widgets/toasts
import ./hand
import ./session

view Page() {
  <main class="dark">
    <hand.Field/>
    if session.has_gpu == false { <p class="no-gpu">"This page needs WebGPU."</p> }
    <toasts.ToastList/>
  </main>
}
