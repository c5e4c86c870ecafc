// The page: it steps the world and draws it on each frame, under the controls.
import browser
import gpu
import graphics
import widgets/dialog
import widgets/toasts
import widgets/tooltips
import ./page/card { Card }
import ./page/finder { Finder }
import ./page/game
import ./page/keys { Help }
import ./page/labels { Labels }
import ./page/log { Log }
import ./page/marks { Marks }
import ./page/panels { Heading, Scenes, Scores, Settings }
import ./page/result { ResultPanel }
import ./page/surveyor
import ./page/toolbar { Toolbar }
import ./page/tools
import ./page/viewport
import ./picture/painter { Painter }

var screen: HTMLCanvasElement? = none
var has_gpu: Bool? = none

// A browser may take its GPU away, as after a long sleep, and then have none for a while.
task find_gpu {
  loop {
    @has_gpu = await gpu.start()
    if @has_gpu == true {
      await gpu.lost()
      @has_gpu = none
    }

    await sleep(2s)
  }
}

task play {
  run while @has_gpu == true and @screen is some(canvas)

  painter = Painter()
  var last_frame = await Window.next_frame()
  loop {
    now = await Window.next_frame()

    // A hidden tab gets no frames, so the gap is limited.
    game.step(min(now - last_frame, 250.0) / 1000.0)
    last_frame = now
    graphics.resize_to_display(canvas)
    viewport.measure(canvas)
    painter.draw(canvas, game.world, tools.hand, viewport.lens)
  }
}

view Page() {
  <main class="dark" on.keydown={keys.press(event)}>
    <canvas
      role="img"
      aria-label="Islands at night, whose cities are joined by ribbons of colored light"
      class.pointing={tools.hand.target is :city(_)}
      on.mount={@screen = element}
      on.pointerdown={tools.press(event)}
      on.pointermove={tools.move(event)}
      on.pointerup={tools.lift(event)}
      on.pointercancel={tools.cancel(event)}
      // A browser gives a finger's tap to a nearby button, unless what it's on heeds the mouse.
      on.mousedown={}
      // The click that follows a tap would press any control that has just moved under the finger.
      on.touchend={event.prevent_default()}
      on.wheel={tools.scroll(event)}
      on.pointerleave={tools.leave()}
    ></canvas>
    <Labels/>
    <Marks/>
    <aside>
      <Heading/>
      <Scenes/>
      <Scores/>
      if game.world.card() is some(report) { <Card report={report}/> }
      if surveyor.result is some(result) and result.is_open { <ResultPanel result={result}/> }
      <Log/>
    </aside>
    <Settings/>
    <div id="stage">
      if @has_gpu == false {
        <p class="alert">"This page needs WebGPU to draw its map."</p>
      }
    </div>
    <Toolbar/>
    <Finder/>
    <Help/>
    <dialog.ConfirmDialog/>
    <toasts.ToastList/>
    <tooltips.Tooltips/>
  </main>
}
