import ./views/top_bar { TopBar }
import ./views/yard { Yard }

view Page() {
  <div class="page light">
    <TopBar/>
    <main class="sale">
      <Yard/>
    </main>
  </div>
}
