import site
import ./drawing/field_map { Stretch }
import ./rules/coop { plan_for }
import ./rules/example { example_coop }
import ./views/field { Field }

const config = site.Config { base: "./" }

view Page() {
  example = example_coop()
  plan = plan_for(example.farms[0], example.drill(), example.fitted_rows())

  <main class="flow">
    <h1>"Tramlines"</h1>
    <Field plan={plan} stretch={Stretch.showing(plan, 0, 100_000)}/>
  </main>
}
