// Watches the browser's GPU, which may be missing, or be taken away, as after a long sleep.
import gpu

// This is none until the browser has answered, and again for a moment if the GPU is lost.
pub var has_gpu: Bool? = none

// What was put on the GPU is no use after a loss, even if the GPU is back by the next frame.
pub var losses = 0

task find_gpu {
  loop {
    @has_gpu = await gpu.start()
    if @has_gpu == true {
      await gpu.lost()
      @has_gpu = none
      @losses += 1
    }

    await sleep(2s)
  }
}
