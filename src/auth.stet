// Signs a client in, as the job that its token is named for.
import server/auth_throttle
import server/config
import server/listener
import ./jobs { Job }

const max_sign_in_size = 512

pub fn read_tokens() -> config.Tokens {
  tokens = config.tokens_from_env("TOKENS")
  if tokens.names().any(name => jobs.job_named(name) is none) {
    fail config.exit_error(
      2,
      "each name in TOKENS must be producer, director.FEED, prompter.FEED or monitor",
    )
  }

  tokens
}

// Any first line but a valid AUTH ends the connection, since it may be some other protocol's.
pub fn sign_in(edit connection: listener.Connection, tokens: config.Tokens) -> Job? {
  claim if succeeds and result is some(job) {
    any auth_throttle.verify_token_text(_, _, _) returned :valid(name) {
      jobs.job_named(name) == job
    }
  }

  connection.mark_idle()
  line = connection.read_line(max_sign_in_size).utf8_lossy()
  token = line.strip_prefix("AUTH ") else {
    connection.send("ERR sign_in the first line must be AUTH and a token\n")
    return none
  }

  match auth_throttle.verify_token_text(connection.socket, token, tokens) {
    :valid(name) => return jobs.job_named(name) else panic("main checked the tokens' names")
    :invalid => connection.send("ERR sign_in that token isn't known\n")
    :try_later => connection.send("ERR busy try again later\n")
  }

  none
}
