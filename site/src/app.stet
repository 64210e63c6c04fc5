// A form for writing a public notice in English and French, which checks that the two agree.
import site
import ./views/form { Form }
import ./views/layout { Layout }
import ./views/names { Names }
import ./views/notice_list { NoticeList }
import ./views/preview { Preview }
import ./views/screens

// A panic would blank the view that it was in, so each index, sum and slice has to be proved safe.
must only panic explicitly

const config = site.Config { base: "./" }

view Page() {
  <Layout>
    match screens.current {
      :form => <Form/>
      :preview => <Preview/>
      :notices => <NoticeList/>
      :names => <Names/>
    }
  </Layout>
}
