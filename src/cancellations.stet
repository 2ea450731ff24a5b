// Completes a cancellation that has no start, which a strict app would reject.
