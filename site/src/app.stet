import ./examples { Example }
import ./instrument { Instrument }

view Page() {
  <div class="page dark">
    <header><h1>"Is It the Moon?"</h1></header>
    <main><Instrument diary={Example.moonstruck.diary()}/></main>
  </div>
}
