import widgets/tooltips
import ./preview/preview { Preview }

view Page() {
  <main><Preview/></main>
  <tooltips.Tooltips/>
}
