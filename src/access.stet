// Who may call. A gateway submits requests. An operator may also set prices and allowances.
import settings
import server/auth
import server/config
import server/http

pub const gateway_role = 0
pub const operator_role = 1

// A handler that takes an Operator refuses gateways. One that takes a Gateway accepts both.
pub type Operator = http.Staff<Text>
pub type Gateway = http.SignedIn<Text>

pub type Tokens { operators: config.Tokens, gateways: config.Tokens }

pub fn read_tokens() -> Tokens {
  operators = config.tokens_from_env("OPERATOR_TOKENS")
  gateways = config.tokens_from_env("GATEWAY_TOKENS")
  if gateways.overlaps(operators) {
    fail settings.invalid("GATEWAY_TOKENS", "has a token that's also in OPERATOR_TOKENS")
  }

  Tokens { operators, gateways }
}

pub fn Tokens.sign_in(self, request: http.SignInRequest) -> auth.SignIn<Text> {
  if auth.verify_token(request.bearer(), @operators) is some(operator) {
    return auth.by_proof(operator, operator_role)
  }

  auth.by_proof(auth.verify_token(request.bearer(), @gateways), gateway_role)
}
