// How often each board fails in one group's way.
import ./failures { Share }
import ./terms { Name }

// The `others` are the board's boots that succeeded, or that failed in another way.
pub data Rate { board: Name, share: Share, others: Size } where share.boots > 0 or others > 0

pub fn Rate.total(self) -> Int { @share.boots + @others }

// The rate in hundredths of a percent.
pub fn Rate.hundredths(self) -> Int {
  claim 0 <= result <= 10_000

  // It's the nearest, and a half goes up.
  spec total = @share.boots + @others
  claim (2 * result - 1) * total <= 20_000 * @share.boots < (2 * result + 1) * total

  @share.boots.mul_div(10_000, @total(), :half_up) else panic("the board has a boot")
}

pub fn highest_first(take rates: List<Rate>) -> List<Rate> {
  claim is_permutation(result, old rates)

  rates.sort_with((a, b) => a.comes_before(b))
  rates
}

// Multiplying compares the two fractions exactly.
fn Rate.comes_before(self, other: Rate) -> Bool {
  (other.share.boots * @total(), other.total(), @board[..])
    < (@share.boots * other.total(), @total(), other.board[..])
}
