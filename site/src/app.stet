import ./lesson { Lesson }
import ./scenes

view Page() {
  <main>
    <header id="opening">
      <h1>"How Boxes Share a Row"</h1>
      <p class="lede">
        "Why does one box shrink while its neighbor refuses? Drag the container’s edge, and watch every pixel get handed out."
      </p>
      <Lesson examples={scenes.opening}/>
    </header>
    <section id="freezing"><Lesson examples={scenes.freezing} knobs={[:maximum]}/></section>
  </main>
}
