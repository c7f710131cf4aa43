// Why the claims on RunQueues hold. Each change affects the load or the place of just one job.
part of run_queue

proof fn Queue.counts_its_ids(self) {
  claim every id: JobId { @ids().count_of(id) == @count(id) }
}

// A total is one job's share, and the total of the others.
proof fn total_without(ids: [JobId], jobs: [Job], id: JobId) {
  claim total_load(ids, jobs)
    == total_load(ids.filter(other => other != id), jobs) + ids.count_of(id) * load_of(jobs, id)
  claim every job: JobId {
    ids.filter(other => other != id).count_of(job) == if job == id { 0 } else { ids.count_of(job) }
  }
}

// What's left of a queue's recorded load without this job's.
spec fn Queue.load_without(self, jobs: [Job], id: JobId) -> Int {
  @load - if @count(id) > 0 { load_of(jobs, id) } else { 0 }
}

// Only this job has come, gone or changed its load, and the recorded load has followed it.
spec fn follows_job(was: Queue, old_jobs: [Job], queue: Queue, jobs: [Job], id: JobId) -> Bool {
  was.count(id) <= 1
    and queue.count(id) <= 1
    and queue.load_without(jobs, id) == was.load_without(old_jobs, id)
    and every other: JobId { other == id or queue.count(other) == was.count(other) }
}

proof fn load_stays_exact(was: Queue, old_jobs: [Job], queue: Queue, jobs: [Job], id: JobId) {
  require was.has_exact_load(old_jobs), follows_job(was, old_jobs, queue, jobs, id)
  require every other: JobId {
    other == id or load_of(jobs, other) == load_of(old_jobs, other)
  }

  claim queue.has_exact_load(jobs)

  was.counts_its_ids()
  queue.counts_its_ids()
  total_without(was.ids(), old_jobs, id)
  total_without(queue.ids(), jobs, id)
  before = was.ids().filter(other => other != id)
  after = queue.ids().filter(other => other != id)
  prove is_permutation(after, before)
  permutation_sum(after, before, other => load_of(jobs, other))
  sum_same(before, other => load_of(jobs, other), other => load_of(old_jobs, other))
}

proof fn loads_stay_exact(was: [Queue], old_jobs: [Job], queues: [Queue], jobs: [Job], id: JobId) {
  require queues.size == was.size, every queue in was { queue.has_exact_load(old_jobs) }
  require every core in 0..was.size { follows_job(was[core], old_jobs, queues[core], jobs, id) }
  require every other: JobId {
    other == id or load_of(jobs, other) == load_of(old_jobs, other)
  }

  claim every core in 0..queues.size { queues[core].has_exact_load(jobs) } by {
    load_stays_exact(was[core], old_jobs, queues[core], jobs, id)
  }
}
