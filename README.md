# Track Closure Notice Dates

An HTTP service that finds the train runs affected by planned track work, and tracks the deadline
for announcing each revised journey.
