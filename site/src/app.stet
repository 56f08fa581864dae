import ./disc { Disc }

view Page() {
  <div class="app">
    <header class="top">
      <h1>"Rotor Balance" <span class="wide-only">" Weight Placer"</span></h1>
    </header>
    <main>
      <div class="stage"><Disc/></div>
    </main>
  </div>
}
