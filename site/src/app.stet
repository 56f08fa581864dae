import ./bench
import ./disc { Disc }
import ./readout { Readout }

view Page() {
  <div class="app">
    <header class="top">
      <h1>"Rotor Balance" <span class="wide-only">" Weight Placer"</span></h1>
    </header>
    <main>
      <div class="stage"><Disc/></div>
      <div class="advice"><Readout holes={bench.rotor.holes} is_preview={false}/></div>
    </main>
  </div>
}
