// The job on the bench, which is saved in the browser, and what follows from it.
import storage
import ./example { example_job }
import ./figures { Meter }
import ./response { Response, find_response }

live store = storage.slot("job", example_job())

pub live job = @store.value
pub live rotor = @job.rotor
pub live meter = Meter(@job)
pub live finding = find_response(@job)
pub live response: Response? = if @finding is :known(known) { known } else { none }
