{"checksum":"160f8964","protocol":{"attempts":4,"times_of_day":3,"days":2,"working_times":["morning","midday","afternoon","evening"],"appointment_days":7},"target":1,"households":[[101,{"batch":0,"listed_languages":[],"reports":[{"household":101,"interviewer":1,"slot":{"date":"2027-03-01","time":"morning"},"outcome":{"appointment":{"date":"2027-03-05","time":"evening"}}},{"household":101,"interviewer":1,"slot":{"date":"2027-03-05","time":"evening"},"outcome":{"appointment":{"date":"2027-03-08","time":"evening"}}},{"household":101,"interviewer":1,"slot":{"date":"2027-03-08","time":"evening"},"outcome":{"appointment":{"date":"2027-03-10","time":"evening"}}}]}],[201,{"batch":1,"listed_languages":[],"reports":[]}]],"reserve_batches":1,"released_batches":0}
