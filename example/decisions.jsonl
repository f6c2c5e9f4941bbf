{"locator":"H2WC5P","version":"dd0313b614e7b485","by":"desk 4","reason":"Julie confirmed by phone","reread":1,"as":"WCHC /P2"}
