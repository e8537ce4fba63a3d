.questions { display: contents }
