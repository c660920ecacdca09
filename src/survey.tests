import ./model { Model }
import ./samples { PaperNumber, Sample, diamonds, field_of, survey_of }

fn omitted_ids(field: Field, references: Str?, prominent: Percent) -> List<Text> {
  survey = survey_of(field, references, prominent: prominent)
  survey.omitted().map(paper => copy field.papers[paper].id).sorted()
}

test "the main chain is always prominent, and another paper from the given share up" {
  expect omitted_ids(diamonds(1), "m0", 50) == ["a0", "b0", "m1"]
  expect omitted_ids(diamonds(1), "m0", 51) == ["a0", "m1"]
}

test "citing one paper of a group doesn't count for the others" {
  expect omitted_ids(field_of("a,1 b,2 c,2", "a>b>c>b"), "a\nb", 20) == ["c"]
}

test "an empty list of references omits everything, and no manuscript nothing" {
  expect omitted_ids(diamonds(1), "", 20).size == 4
  expect omitted_ids(diamonds(1), none, 20).is_empty()
}

test "just the prominent papers that aren't cited are omitted" (
  sample: Sample,
  references: List<PaperNumber>,
  percent: Percent,
) {
  field = sample.field()
  network = Network.of(field)
  listed = Model.of(network)
  main = main_chain.find(Routes.count(network)) else return
  cited = references.map(number => "p{number}")
  var expected = List<Text>()
  for at, node in network.nodes {
    if main.nodes.has(at) or 100 * listed.through(at) / listed.routes.size >= percent {
      for paper in node.papers { expected.push(field.papers[paper].id) }
    }
  }

  expected.retain(id => not cited.has(id))
  expect omitted_ids(field, cited.join("\n"), percent) == expected.sorted()
}

test "a branch's course gives the years of its ends, and says which of them meet another line" {
  field = field_of(
    "a,1 b,2 c,3 d,4 e,5 f,6 g,7 h,8 r,3 s,4 dies,3 out,5 comes,2 in,4 x,1 y,2",
    "a>b>c>d>e>f>g>h a>r>s>e b>dies>out comes>in>g x>y",
  )

  survey = survey_of(field, branches: 9)
  expect survey.branches.map(branch => survey.course(branch)).sorted()
    == ["leaves 1, rejoins 5", "leaves 2, ends 5", "runs apart from 1 to 2", "starts 2, joins 7"]
}
