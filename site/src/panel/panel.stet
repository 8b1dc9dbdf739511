// The column beside the yard, or under it on a phone.
import ./scale { Scale }

pub view Panel() {
  <aside class="panel">
    <Scale/>
  </aside>
}
