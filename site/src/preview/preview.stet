// The certificate, with the week under it.
import ./certificate { Certificate }
import ./findings { Findings }
import ./strip { Strip }

pub view Preview() {
  <div class="preview">
    <div class="blotter"><Certificate/></div>
    <section class="inspection" aria-label="What an inspector would find">
      <Strip/><Findings/>
    </section>
  </div>
}
