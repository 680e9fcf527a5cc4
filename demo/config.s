; A record with a constant fee, and a rate that's only known at run time.

pub blank config 8

startup setup_config
  in r0
  store [config+4], r0
  store [config], 5
