import ./figure { Figure }
import ./scenes

view Page() {
  var scene = scenes.opening
  var freezing = scenes.freezing

  <main>
    <header id="opening">
      <h1>"How Boxes Share a Row"</h1>
      <p class="lede">
        "Why does one box shrink while its neighbor refuses? Drag the container’s edge, and watch every pixel get handed out."
      </p>
      <Figure scene={edit @scene}/>
    </header>
    <section id="freezing"><Figure scene={edit @freezing} knobs={[:maximum]}/></section>
  </main>
}
