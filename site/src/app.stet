import ./document
import ./drawing/shades { Textures }
import ./setups/screen { SetupsScreen }

view Page() {
  <div class="app">
    <header class="masthead">
      <img src="/icon.svg" alt="" width="36" height="36"/>
      <hgroup><h1>"Mural Scaffold Planner"</h1><p>{document.project.title}</p></hgroup>
    </header>
    <main><SetupsScreen/></main>
    <Textures/>
  </div>
}
