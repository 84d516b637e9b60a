import site
import ./stage { Stage }

const config = site.Config { base: "./", wasm: ["site/src/engine"] }

view Page() {
  <main class="dark">
    <section class="theater">
      <h1>"Film Between Two Hoops"</h1>
      <Stage/>
    </section>
  </main>
}
