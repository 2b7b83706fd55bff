# A search page. Each bucket is a response time and the number of calls that took that long.
service auth    { 2ms: 9000, 5ms: 950, 30ms: 49, 200ms: 1 }
service shard   { 10ms: 7000, 15ms: 2000, 20ms: 700, 40ms: 200, 250ms: 95, 1s: 5 }
service profile { 4ms: 900, 12ms: 90, 300ms: 8, 3ms: 2 failed }
service render  { 8ms: 95, 20ms: 5 }

request deadline 400ms sequence {
  auth
  parallel {
    40 x backup auto shard
    quorum 2 { 3 x profile }
  }
  render
}
