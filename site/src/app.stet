import ./dining_room { DiningRoom }
import ./scene
import ./stories { stories }

view Page() {
  <main class="dark" style.width="780px">
    <DiningRoom mystery={stories[0]} scene={scene.planning(stories[0].start, none)}/>
  </main>
}
