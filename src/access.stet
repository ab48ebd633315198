// Who is calling. Everyone in the office shares all of its data, and the chief can do more.
import settings
import server/auth
import server/config
import server/http

// The server library calls its higher role "staff". Here that's the chief.
pub const chief_role = 1

pub type Tokens { chiefs: config.Tokens, statisticians: config.Tokens }

pub fn tokens_from_settings() -> Tokens {
  chiefs = config.tokens_from_env("CHIEF_TOKENS")
  statisticians = config.tokens_from_env("STAFF_TOKENS")
  if chiefs.overlaps(statisticians) {
    fail settings.invalid("STAFF_TOKENS", "it has one of the chief's tokens")
  }

  Tokens { chiefs, statisticians }
}

pub fn Tokens.sign_in(self, request: http.SignInRequest) -> auth.SignIn<Text> {
  if auth.verify_token(request.bearer(), @chiefs) is some(proof) {
    return auth.by_proof(proof, chief_role)
  }

  auth.by_token(request.bearer(), @statisticians)
}
