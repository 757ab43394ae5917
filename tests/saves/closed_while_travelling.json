{"checksum":"fe13da17","protocol":{"attempts":4,"times_of_day":3,"days":2,"working_times":["morning","midday","afternoon","evening"],"appointment_days":7,"waiting_days":7},"target":1,"households":[[101,{"batch":0,"listed_languages":[],"reports":[{"household":101,"interviewer":1,"slot":{"date":"2027-03-01","time":"morning"},"outcome":{"needs_language":"teo"}},{"household":101,"interviewer":2,"slot":{"date":"2027-03-01","time":"morning"},"outcome":{"travelling":"2027-03-05"}},{"household":101,"interviewer":2,"slot":{"date":"2027-03-01","time":"midday"},"outcome":{"away":{"whereabouts":"unknown"}}},{"household":101,"interviewer":2,"slot":{"date":"2027-03-01","time":"afternoon"},"outcome":{"away":{"whereabouts":"unknown"}}},{"household":101,"interviewer":2,"slot":{"date":"2027-03-01","time":"evening"},"outcome":{"away":{"whereabouts":"unknown"}}},{"household":101,"interviewer":2,"slot":{"date":"2027-03-02","time":"morning"},"outcome":{"away":{"whereabouts":"unknown"}}}]}],[201,{"batch":1,"listed_languages":[],"reports":[]}]],"reserve_batches":1,"released_batches":0}
