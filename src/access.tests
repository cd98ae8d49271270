// For the tests that take a turn themselves.
pub fn first_admin() -> User { User { account_id: first_admin_id, token_hash: none } }
