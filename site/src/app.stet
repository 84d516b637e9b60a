import icons { Icon }
import site
import ./lab
import ./panel { Panel }
import ./stage { Stage }
import ./words

const config = site.Config { base: "./", wasm: ["site/src/engine"] }

view Page() {
  <main class="dark">
    <section class="theater">
      <header>
        <h1>"Film Between Two Hoops"</h1>
        <button class="primary" on.click={lab.dip()}>
          <Icon name={icons.bubbles}/>"Dip again"
        </button>
      </header>
      <Stage/>
      <Caption/>
    </section>
    <Panel/>
  </main>
}

view Caption() {
  live caption = words.caption(lab.bench)

  <p class="caption" role="status"><strong>{@caption.0}</strong>" "<span>{@caption.1}</span></p>
}
