import ./helpers { sources_of }

fn analysis_of(code: Str, margin: Margin = 60) -> Analysis {
  analyze(sources_of([("a.py", code)]), margin)
}

// Returns each finding's line and its better order.
fn outline(findings: [Finding]) -> List<Text> {
  findings.map(finding => "{finding.site.call.line}: {finding.suggestion.values.join(", ")}")
}

test "self and cls take no argument, unless the call writes one" {
  code = """
    class Arm:
      def __init__(self, boom, bucket): pass
      def solve(self, boom, bucket): pass
      @classmethod
      def make(cls, boom, bucket): pass
      @staticmethod
      def check(boom, bucket): pass
      def copy(self, arm, other): pass
    arm = Arm(boom, bucket)

    """
  callee = each("Arm", "arm.solve", "Arm.make", "arm.make", "Arm.check", "arm.check")
  expect outline(analysis_of(code + "{callee}(bucket, boom)").suspicious) == ["10: boom, bucket"]
  expect outline(analysis_of(code + "Arm.solve(arm, bucket, boom)").suspicious)
    == ["10: arm, boom, bucket"]
  expect analysis_of(code + "Arm.copy(arm, 1, 2)").suspicious.is_empty()
}
