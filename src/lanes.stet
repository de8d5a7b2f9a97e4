// Runs jobs on several cores, but never more at once than the memory limit allows for.
import parallel

pub const count = 4

// Returns the results of the jobs `0..job_count`, in order.
pub fn run<T: Owned, E>(job_count: Size, job: pure fn(Int) -> T fails E) -> List<T> {
  var lanes = parallel.filled_by(min(count, job_count), lane => {
    var results = List<T>()
    for index in lane..job_count by count { results.push(job(index)) }
    results
  })

  List.filled_by(job_count, index => lanes[index % count].remove(0))
}

expect run(0, index => index) == []
expect run(6, index => "{index}") == ["0", "1", "2", "3", "4", "5"]
